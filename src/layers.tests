import ./samples { Measured }

test "each box is in one layer, and a layer holds just what the one above leads to" (seed: u32) {
  sample = Measured(samples.sound_table(seed))
  layers = arrange(sample.graph())
  boxes = layers.flat_map(layer => layer.filter(slot => not slot.is_lane).map(slot => slot.box))
  expect boxes.sorted() == List.filled_by(sample.chart.diagram.nodes.size, id => Id(id))

  for depth, layer in layers {
    below = layers.get(depth + 1)?.map(slot => slot.box) else []
    expect Set.of(layer.flat_map(slot => slot.exits)).keys().sorted() == below.sorted()
  }
}

test "the busiest route is first in each layer, and leaves by the first exit" (seed: u32) {
  sample = Measured(samples.sound_table(seed))
  layers = arrange(sample.graph())
  var route = List<Id>()
  for depth, layer in layers {
    if not layer[0].is_lane { route.push(layer[0].box) }
    next = layer[0].exits.first() else break
    expect layers[depth + 1][0].box == next
  }

  expect route == sample.use.busiest.boxes
}

test "lines that needn't cross don't" {
  text = each(
    "A,B,C,Action,Count\nyes,yes,,X,50\nyes,no,,Y,9\nno,,yes,Y,8\nno,,no,Z,30",
    "A [a|b|c],B,Action,Count\na,yes,X,50\na,no,Y,1\nb,,Z,30\nc,,Y,1",  // This one has a lane.
  )
  expect crossings(arrange(Measured.from_csv(text).graph())) == 0
}
