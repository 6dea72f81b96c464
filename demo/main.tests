import system { FakeLog, FakeStdout }

const expected = """
  The museum as it is:
    The corridor (cafe, shop) is the only link to: shop
  With a door from the shop to the lobby:
    fossils -> lobby
    gems -> fossils
    cafe -> gems
    lobby -> cafe
    cafe -> shop
    shop -> lobby
  A site plan, without that door:
    fossils -> lobby
    gems -> fossils
    cafe -> gems
    lobby -> cafe
    cafe <-> shop
    Zone: lobby, fossils, gems, cafe, shop
  At most 1 chore each:
    5 chores can only go to: Ann, Bo, Cy
  At most 2 chores each:
    dishes: Ann
    laundry: Bo
    cooking: Bo
    shopping: Cy
    bins: Ann
  While Ann is away:
    dishes: Bo
    laundry: Bo
    cooking: Bo
    shopping: Cy
    bins: Cy
  While Bo is away:
    Nobody else can do the cooking
  """

test "the demo shows an answer for each goal, and a refusal for those that can refuse" {
  var stdout = FakeStdout.new()
  code = with Console = edit stdout, Log = FakeLog.new() { main() }
  expect code == 0
  expect stdout.out.utf8_lossy() == "{expected}\n"
}
