// The road that has this number in the new order, and in the old.
pub fn new_site(number: Size) -> Worksite { Worksite(route.stop(number, :out_and_back)) }
pub fn old_site(number: Size) -> Worksite { Worksite(route.stop(number, :straights_first)) }

pub fn site_or_warm_up(number: Size?) -> Worksite {
  if number is some(road) { new_site(road) } else { Worksite(route.warm_up) }
}
