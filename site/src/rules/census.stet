// Counts a cluster's spires by where they stand.
import fields
import ./cluster { Cluster }
import ./spire { Spire }

pub data Tally { generation: Int, left: Int, center: Int, right: Int }

pub Tally is fields.Fields

pub fn census(cluster: Cluster) -> List<Tally> {
  claim result.size == cluster.generations.size
  claim every tally in result { tally.left == tally.right }
  claim every number, spires in cluster.generations {
    result[number].generation == number
      and result[number].left == spires.count(spire => spire.x < 0)
      and result[number].left + result[number].center + result[number].right == spires.size
  }

  var tallies = List<Tally>()
  for generation, spires in cluster.generations { tallies.push(tally_of(generation, spires)) }

  tallies
}

fn tally_of(generation: Int, spires: [Spire]) -> Tally {
  Tally {
    generation,
    left: spires.count(spire => spire.x < 0),
    center: spires.count(spire => spire.x == 0),
    right: spires.count(spire => spire.x > 0),
  }
}
