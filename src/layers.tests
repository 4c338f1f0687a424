import ./cases { Table }
import ./chart { Chart }
import ./samples
import ./sheet
import ./usage

fn layers_for(table: Table) -> List<Layer> {
  chart = Chart.new(table)
  arrange(Graph.new(chart, table, usage.measure(chart, table)))
}

test "each box is in one layer, and a layer holds just what the one above leads to" (seed: u32) {
  table = samples.sound_table(seed)
  layers = layers_for(table)
  boxes = layers.flat_map(layer => layer.filter(slot => not slot.is_lane).map(slot => slot.box))
  expect boxes.sorted() == List.filled_by(Chart.new(table).diagram.nodes.size, id => Id(id))

  for depth, layer in layers {
    below = layers.get(depth + 1)?.map(slot => slot.box) else []
    expect Set.of(layer.flat_map(slot => slot.exits)).keys().sorted() == below.sorted()
  }
}

test "the busiest route is first in each layer, and leaves by the first exit" (seed: u32) {
  table = samples.sound_table(seed)
  layers = layers_for(table)
  var route = List<Id>()
  for depth, layer in layers {
    if not layer[0].is_lane { route.push(layer[0].box) }
    next = layer[0].exits.first() else break
    expect layers[depth + 1][0].box == next
  }

  expect route == usage.measure(Chart.new(table), table).busiest.boxes
}

test "lines that needn't cross don't" {
  table =
    sheet.read_table("A,B,C,Action,Count\nyes,yes,,X,50\nyes,no,,Y,9\nno,,yes,Y,8\nno,,no,Z,30")
  expect crossings(layers_for(table)) == 0
  table_with_lane =
    sheet.read_table("A [a|b|c],B,Action,Count\na,yes,X,50\na,no,Y,1\nb,,Z,30\nc,,Y,1")
  expect crossings(layers_for(table_with_lane)) == 0
}
