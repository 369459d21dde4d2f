import ./family_file
import ./helpers { span }

test "someone who was left out stays out after a reload, in whatever case their name is written" {
  year = span("2027-03-01", "2027-04-01")
  var app = App.new(family_file.parse("arrangement A | ava, Ben"), year)
  app.toggle(0)
  app.reload(family_file.parse("arrangement A | Ben, Ava, Cleo"), year)
  expect app.chosen == [0, 2]
}
