type NodeId = Int where 0 <= it < 8

test "it agrees with a list of each node's lead" (pairs: List<(NodeId, NodeId)>) {
  var leads = Leads.new(8), model = List.filled_by(8, node => Int(node))
  for (a, b) in pairs {
    (lead, into) = (model[a], model[b])
    expect leads.find(a) == lead and leads.find(b) == into
    if lead == into { continue }

    leads.attach(lead, into)
    model = model.map(was => if was == lead { into } else { was })
    for node in 0..8 { expect leads.is_lead(node) == (model[node] == node) }
  }
}
