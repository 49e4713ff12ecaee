// The network: a node for each variant and each inferred intermediate, and the links between them.
import ./intermediates
import ./joining { are_all_shortest_links, is_length, takes_at_least }
import ./spanning { Distances, Link, differing_positions }
import ./survey { Survey }
import ./variants { Sequence }

// `nodes` has the variants' sequences, in the survey's order, and then the intermediates'.
pub type Network {
  pub readonly survey: Survey,
  pub readonly nodes: List<Sequence>,
  pub readonly links: List<Link>,
  pub readonly length: Int,  // of a shortest tree, to which the alternative links add nothing
  pub readonly length_as_sampled: Int,  // the same, with no intermediates
}
  claim @nodes.size >= @survey.variants.size
  claim every node, variant in @survey.variants { @nodes[node] == variant.sequence }
  claim every node in @survey.variants.size..@nodes.size {
    every variant in @survey.variants { @nodes[node] != variant.sequence }
  }
  claim every link in @links {
    link.a < link.b < @nodes.size
      and link.changes == differing_positions(@nodes[link.a], @nodes[link.b])
  }
  claim every node in @nodes { node.size == @survey.known.size }
  claim are_all_shortest_links(@links, @nodes)
  claim is_length(@length, @nodes, none)
  claim is_length(@length_as_sampled, @nodes[..@survey.variants.size], none)

  // Without any one intermediate, every way to join the other nodes is longer.
  claim every node in @survey.variants.size..@nodes.size {
    takes_at_least(@length + 1, @nodes, node)
  }

  // And together they shorten the network.
  claim @nodes.size == @survey.variants.size or @length < @length_as_sampled

pub fn Network.of(survey: Survey) -> Network {
  claim result.survey == survey
  claim result.nodes == intermediates.infer(survey.variants.map(variant => variant.sequence)).points
  claim result.links
    == intermediates.infer(survey.variants.map(variant => variant.sequence)).links()

  sampled = survey.variants.map(variant => variant.sequence)
  distances = intermediates.infer(sampled)
  prove distances.points[..sampled.size] == sampled
  Network {
    survey,
    nodes: distances.points,
    links: distances.links(),
    length: distances.length(),
    length_as_sampled: Distances.of(sampled).length(),
  }
}

// One input and one limit give the same circles and links, whatever is merged or named as captive.
pub proof fn merging_keeps_the_network(a: Survey, b: Survey) {
  require a.alignment == b.alignment, a.limit == b.limit
  claim a.variants == b.variants and a.set_aside == b.set_aside and a.known == b.known
  claim if Network.of(a) returns first {
    if Network.of(b) returns second { first.nodes == second.nodes and first.links == second.links }
  }
}

pub fn Network.inferred_count(self) -> Size { @nodes.size - @survey.variants.size }

// Variants are V1, V2 and so on, and intermediates are i1, i2 and so on.
pub fn Network.name(self, node: Size) -> Text {
  sampled = @survey.variants.size
  if node < sampled { "V{node + 1}" } else { "i{node - sampled + 1}" }
}
