// The coins in the fiddler's hat.
import ./music { Tune }
import ./performance { Played }

pub const premiere_coins = 10

// Each part earns a coin from every new listener, and ten more the first time that a tune is
// played. So playing it again to the same people earns nothing.
pub fn coins_for(played: Played, earlier: [Played]) -> Int {
  premiere = if has_played(earlier, played.tune) { 0 } else { premiere_coins }
  played.players.size * (played.learners.size + premiere)
}

pub fn has_played(set_list: [Played], tune: Tune) -> Bool {
  set_list.any(each => each.tune == tune)
}

pub fn tune_count(set_list: [Played]) -> Int { Tune.all.count(tune => has_played(set_list, tune)) }

pub fn coins(set_list: [Played]) -> Int {
  var total = 0
  for index, played in set_list { total += coins_for(played, set_list[..index]) }
  total
}

test "a tune earns most at first, and nothing without new listeners" {
  jig = Played { tune: :jig, ended: 20, players: [0, 1], learners: [2, 3, 4] }
  expect coins([]) == 0 and coins([jig]) == 26 and coins([jig, jig]) == 32
  expect coins([jig, Played { ..jig, learners: [] }]) == 26
  expect tune_count([jig, jig]) == 1
}
