import ./blocklist { Blocklist }
import ./samples { named }

test "every row that covers a server is mentioned, by family" {
  texts = [
    "bad.example # spam\neu.bad.example # bots",
    "*.example",
    "ok.example",
    "*.example # all",
  ]
  families = Families.of(texts.map(text => Blocklist.parse("list", text)), 80)
  rows = mentions_of(families, named("eu.bad.example")).map(family => {
    family.map(each => "{each.list} {each.block.name} {each.listing.reason.text}")
  })

  expect rows
    == [["0 eu.bad.example bots", "0 bad.example spam"], ["1 example ", "3 example all"], []]
}
