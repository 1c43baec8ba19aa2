// The village that the mason falls back on. It can always be paid for, everyone has a round in it,
// and every pair meets there, wherever in their rounds they start. So a plan that ends in it is
// sound in any game, and gives any pair a date.
import ./plans { Job }
import ./village { Piece, Village }

// These are the villages that the hints lead to, except that the last one joins Salt Landing to
// Saucer and not to Lace, since Falco and Ines would otherwise have no landing in common.
table pieces(population: Int) -> List<Piece> {
  0..=2 => [:bench(33)]
  3     => [:landing(15), :flight(6, 15), :flight(15, 24), :flight(22, 31), :bench(33)]
  4     => over_halfway + [:flight(15, 24)]
  5     => over_halfway + from_the_ferry + [:flight(15, 24)]
  6     => over_halfway + from_the_ferry + from_the_post_office + [:flight(15, 24)]
  else  => over_halfway + from_the_ferry + from_the_post_office + through_lemon + [:flight(15, 26)]
}

const over_halfway: List<Piece> = [
  :landing(15), :flight(6, 15), :flight(35, 44), :flight(53, 62), :door(:studio, 55), :bench(44),
]

const from_the_ferry: List<Piece> = [:landing(11), :flight(0, 11), :flight(11, 22)]
const from_the_post_office: List<Piece> = [:flight(4, 15), :bench(33)]
const through_lemon: List<Piece> = [:landing(42), :flight(31, 42), :flight(33, 42)]

// The jobs that turn a village into the blueprint. The newest work comes down first, so nothing has
// fallen before its turn.
pub fn jobs_from(village: Village, population: Int) -> List<Job> {
  wanted = pieces(population)
  village.built.reversed().filter(piece => not wanted.has(piece)).map(piece => Job.take_down(piece))
    + wanted.filter(piece => not village.has(piece)).map(piece => Job.build(piece))
}
