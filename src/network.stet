// The network: a node for each of the survey's variants, and the links between them.
import ./spanning { Distances, Link, differing_positions }
import ./survey { Survey }
import ./variants { Sequence }

// `nodes` has the variants' sequences, in the survey's order.
pub type Network {
  pub readonly survey: Survey,
  pub readonly nodes: List<Sequence>,
  pub readonly links: List<Link>,
  pub readonly length: Int,  // of a shortest tree, to which the alternative links add nothing
}
  claim every link in @links {
    link.a < link.b < @nodes.size
      and link.changes == differing_positions(@nodes[link.a], @nodes[link.b])
  }

pub fn Network.of(survey: Survey) -> Network {
  distances = Distances.of(survey.variants.map(variant => variant.sequence))
  length = distances.shortest_tree().sum(link => link.changes)
  Network { survey, nodes: distances.points, links: distances.links(), length }
}
