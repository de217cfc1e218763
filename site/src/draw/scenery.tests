import ../rules/route
import ../worksite { new_site, old_site, steeper_site }

fn lamp_distances(number: Size) -> List<F64> {
  posts = arrange(old_site(number))
    .filter_map(prop => if prop.kind is :lamppost(along, side) and side > 0.0 {
      along
    } else {
      none
    })

  posts.reversed()
}

test "a lit road has a lamppost every 12 m from the crew's second dash, and an unlit one has none" {
  expect lamp_distances(each(0, 3, 4)).is_empty()
  expect lamp_distances(2)[..4] == [15.25, 27.25, 39.25, 51.25]
}

fn expect_no_tree_in_the_way(site: Worksite) {
  for prop in arrange(site) {
    :tree(size) = prop.kind else continue
    for spot in site.job.sight.spots {
      station = site.job.sight.stations[spot]
      sight_line = F64(station.right) / F64(station.ahead) * prop.foot.ahead
      is_nearer = 0.0 < prop.foot.ahead < F64(station.ahead) / 1000.0
      expect not is_nearer or (prop.foot.right - sight_line).abs() > 1.3 * size
    }
  }
}

test "no tree stands between the driver and a spot" {
  sites = List.filled_by(12, old_site) + List.filled_by(12, new_site) + [Worksite(route.warm_up)]
  expect_no_tree_in_the_way(sites[each(0..25)])
}

test "on a steeper hill, the land is level with the road, and no tree is in the way" {
  site = steeper_site(each(2, 8, 14), each(1..=4))
  expect_no_tree_in_the_way(site)
  for along in 0..160 {
    road = site.point(F64(along))
    expect site.ground(4.0, road.ahead).up.is_near(road.up, 0.001)
  }
}
