import ./geometry { points }
import ./shapes { part_of, rectangle }

fn slab(depth: Int) -> Part { part_of(rectangle(200, depth)) }

fn slab_with(graft: Graft) -> Part { part_of(rectangle(200, 100), grafts: [graft]) }

test "a groove is cut into its edge, and owns its walls and its floor" {
  grooved = slab_with(Graft { kind: :groove, edge: 1, offset: 2 })
  expect grooved.outline.corners()[2..6] == points([(200, 20), (160, 20), (160, 50), (200, 50)])
  expect grooved.owners == [none, none, some(0), some(0), some(0), none, none, none]
  expect grooved.features == [Feature { kind: :groove, scale: :full, heading: 90 }]
}

test "a mirrored hook points the other way, and a small one has shorter steps" {
  hooked = slab_with(Graft { kind: :hook, edge: 0, offset: 2, scale: :small, is_mirrored: true })
  expect hooked.outline.corners()[1..7]
    == points([(35, 0), (35, -28), (14, -28), (35, -56), (49, -56), (49, 0)])
}

test "a rib can lean, and a notch can be cut in a diagonal edge" {
  ribbed = slab_with(Graft { kind: :rib, edge: 0, offset: 2, lean: 5 })
  expect ribbed.outline.corners()[1..5] == points([(20, 0), (60, -60), (80, -60), (60, 0)])
  notched = part_of([(0, 0), (200, 200), (0, 200)], grafts: [Graft { kind: :notch, offset: 10 }])
  expect notched.outline.corners()[1..4] == points([(70, 70), (63, 119), (112, 112)])
}

test "a tucked rib stands under a lip that reaches as far as it does" {
  tucked = slab_with(Graft { kind: :rib, edge: 0, offset: 2, is_tucked: true })
  expect tucked.features.map(it => (it.kind, it.is_tucked)) == [(:lip, false), (:rib, true)]
  expect tucked.outline.corners()[3..5] == points([(100, -100), (100, -80)])
  expect tucked.outline.corners()[7..11] == points([(60, 0), (70, -60), (90, -60), (100, 0)])
  expect tucked.owners[5..8] == [some(0), none, some(1)]
}

test "every kind that's tucked is under its lip from end to end" (kind: Kind, is_mirrored: Bool) {
  tucked = slab_with(Graft { kind, edge: 0, offset: 2, is_mirrored, is_tucked: true })
  var roofs = List<Edge>(), corners = List<Point>()
  for i, edge in tucked.outline.edges {
    if tucked.owners[i] == 0 and edge.to.x < edge.from.x { roofs.push(edge) }
    if tucked.owners[i] == 1 { corners.extend([edge.from, edge.to]) }
  }

  [roof] = roofs else panic("a lip has one underside")
  expect corners.size >= 4
  expect corners.all(it => roof.to.x <= it.x <= roof.from.x and it.y > roof.from.y)
}

test "nothing grows on an edge that's neither straight nor diagonal" {
  expect part_of([(0, 0), (400, 100), (0, 400)]).room(0, :full) == 0
}

test "a graft is refused if it overhangs its edge, breaks through, or is on a feature" {
  expect slab(100).grafted(Graft { kind: :groove, edge: 0, offset: 16 }) is none
  expect slab(40).grafted(Graft { kind: :groove, edge: 0, offset: 2 }) is none
  expect slab_with(Graft { kind: :hook, edge: 0, offset: 2 }).room(1, :small) == 0
}

test "every kind can be grown in every manner" (
  kind: Kind,
  scale: Scale,
  is_mirrored: Bool,
  is_tucked: Bool,
) {
  result = slab_with(Graft { kind, edge: 0, offset: 2, scale, is_mirrored, is_tucked })
  expect result.owners.size == result.outline.edges.size
  expect result.features.last()?.kind == kind
}
