// Runs the built server on data_before_pallets/, which was saved before designs had a pallet size.
// It has lee and bo, the design big with 5,000 boxes in the market us, and the removed design bag.
import exec
import ./helpers { check, get, log_in, put, restore, start }

const old_data = embed "data_before_pallets/"

// What that build advised.
const advice = `"order_by":"2027-03-31","arrives_on":"2027-04-20","most_boxes":15600`

const big_plan = "/designs/big/markets/us/plan?on=2027-03-01"

fn main() {
  restore(old_data)
  var server = start(none)
  bo = log_in("bo")
  by_the_box = `"boxes_per_pallet":1}`
  check(get(bo, "/designs/big").contains(by_the_box), "an old design has a size of 1")
  check(get(bo, "/designs").contains(by_the_box), "it's listed with that size")
  check(get(bo, big_plan).contains(advice + `,"pallets":15600}`), "its advice is the same")

  design = `{"name":"Box","product":"suds","claims":["twice"],"print_days":20,"fill_days":5,"boxes_per_pallet":1200}`
  put(bo, "/designs/big", design)
  put(bo, "/designs/bag", design)

  _ = exec.stop(server, :kill, 0s)
  server = start(none)
  check(get(bo, big_plan).contains(advice + `,"pallets":13}`), "an old design takes a size")
  check(get(bo, "/designs/bag").contains(`"boxes_per_pallet":1200}`), "so does a removed one")
  check(exec.stop(server, :term, 10s) is :exited(0), "the server stops cleanly")
}
