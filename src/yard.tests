type Crowd = Int where 0 <= it <= 20

fn yard_for(sizes: [(Crowd, Crowd)], lawn_spots: Crowd) -> Yard {
  needs = sizes.map(((seats, standing)) => Needs { seats, standing })
  plan(needs, lawn_spots, cells_for(needs))
}

test "every spot is in the picture, and has its cell to itself" (
  sizes: List<(Crowd, Crowd)>,
  lawn: Crowd,
) {
  yard = yard_for(sizes.first_items(7), lawn)
  var spots = List.filled_by(lawn, index => yard.lawn_spot(index))
  for at, plot in yard.plots {
    (seats, standing) = sizes[at]
    for seat in 0..seats { spots.push(yard.seat(plot, seat)) }
    for index in 0..standing { spots.push(yard.standing_spot(plot, index, standing)) }
  }

  for at, spot in spots {
    expect cell_width / 2 <= spot.x <= yard.width - cell_width / 2
    expect 0 <= spot.y - feet_offset <= yard.height - cell_height
    expect spots[..at].all(other => {
      (spot.x - other.x).abs() >= cell_width or (spot.y - other.y).abs() >= cell_height
    })
  }
}

test "a walk never crosses a sign or a bench" (sizes: List<(Crowd, Crowd)>) {
  yard = yard_for(sizes.first_items(7), 1)
  stops = yard.plots.map(plot => yard.standing_spot(plot, 0, 1)) + [yard.lawn_spot(0), yard.gate()]
  for from in stops {
    for to in stops {
      route = yard.route(from, to)
      expect route.first() == from and route.last() == to
      for leg in 1..route.size {
        (a, b) = (route[leg - 1], route[leg])
        expect yard.plots.all(plot => {
          max(a.x, b.x) < plot.left
            or min(a.x, b.x) > plot.left + yard.plot_width()
            or max(a.y, b.y) < plot.top
            or min(a.y, b.y) > plot.path_top
        })
      }
    }
  }
}
