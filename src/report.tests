import ./helpers { read_inventory }

fn report_on(text: Str) -> Text {
  var lines = List<Text>()
  write(read_inventory(text), line => lines.push(line))
  lines.join("\n")
}

test "a thing takes the room of the nearest container that has one" {
  text = """
    item Bicycle
    crate C1 | room = Kitchen
      carton Books | room = Study
        carton Atlases
          item Europe
        item Recipes | room = Kitchen
      item Kettle
    """
  expect report_on(text) == """
    Room: Kitchen
      line  what
         2  crate C1
         6    item Recipes; take from crate C1 > carton Books (line 3)
         7    item Kettle

    Room: Study
      line  what
         3  carton Books; take from crate C1 (line 2)
         4    carton Atlases
         5      item Europe

    No room
      line  what
         1  item Bicycle

    Whole load: 4 items, 2 cartons, 1 crate
    """
}

test "a room that's called No room has a list of its own" {
  lines = report_on("item a | room = No room\nitem b")
  expect lines.starts_with("Room: No room\n") and lines.contains("\nNo room\n")
}
