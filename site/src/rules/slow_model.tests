// The loop that the slow models of the forecast share. It uses nothing from the code that they
// check.

// Takes the chances of going from each weather to each other in one turn, and gives them for 2^60
// turns.
pub fn chances_after_ages(in_one_turn: List<List<F64>>) -> List<List<F64>> {
  var chances = in_one_turn
  for _ in 0..60 {
    chances = chances.map(row => {
      doubled = List.filled_by(5, to => List.filled_by(5, via => row[via] * chances[via][to]).sum())
      doubled.map(chance => chance / doubled.sum())
    })
  }

  chances
}
