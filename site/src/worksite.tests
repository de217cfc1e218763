// The road that has this number in the new order, and in the old.
pub fn new_site(number: Size) -> Worksite { Worksite(route.stop(number, :out_and_back)) }
pub fn old_site(number: Size) -> Worksite { Worksite(route.stop(number, :straights_first)) }
