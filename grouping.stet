// How the nodes are grouped, as proofs see it. Nothing here is compiled.

pub spec data Grouping {
  members: List<List<Int>>,  // By lead, in order. It's empty for a node that isn't a lead.
  lead_of: List<Int>,        // By node.
  place: List<Int>,          // Where each node is among its group's members.
}

pub spec fn Grouping.count(self) -> Int { @members.size }

pub spec fn Grouping.group_count(self) -> Int { @members.count(group => group.size > 0) }

// Each node is in exactly one group, and each group begins with its lead.
pub spec fn Grouping.is_sound(self) -> Bool {
  @lead_of.size == @members.size
    and @place.size == @members.size
    and (every node, lead in @lead_of {
      0 <= lead < @members.size
        and 0 <= @place[node] < @members[lead].size
        and @members[lead][@place[node]] == node
    })
    and (every lead, group in @members {
      every place, node in group {
        0 <= node < @members.size and @lead_of[node] == lead and @place[node] == place
      }
    })
    and every lead, group in @members { group.size == 0 or group[0] == lead }
}

pub spec fn Grouping.is_lead(self, node: Int) -> Bool {
  0 <= node < @members.size and @members[node].size > 0
}

pub spec fn Grouping.can_attach(self, lead: Int, into: Int) -> Bool {
  @is_sound() and @is_lead(lead) and @is_lead(into) and lead != into
}

pub spec fn singles(count: Int) -> Grouping {
  require count >= 0
  claim result.is_sound() and result.count() == count

  nodes = range_list(0, count)
  Grouping { members: nodes.map(node => alone(node)), lead_of: nodes, place: nodes.map(_ => 0) }
}

spec fn alone(node: Int) -> List<Int> { [node] }

pub spec fn Grouping.attached(self, lead: Int, into: Int) -> Grouping {
  require @can_attach(lead, into)
  claim result.is_sound() and result.count() == @count()
  claim result.group_count() == @group_count() - 1

  Grouping {
    members: @members.with_item_at(into, @members[into] + @members[lead]).with_item_at(lead, []),
    lead_of: @lead_of.map(was => if was == lead { into } else { was }),
    place: range_list(0, @count()).map(node => {
      @place[node] + if @lead_of[node] == lead { @members[into].size } else { 0 }
    }),
  }
}
