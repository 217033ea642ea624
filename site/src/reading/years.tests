// Which year a date is in, if she doesn't say. These lines are typed on Friday, January 8, 2027.
import ./samples { said }

test "an exception with no year falls within its line" {
  expect said("choir on Thursdays starting September 2 except February 17")
    == "Choir: Every Thursday. Not before September 2, 2027. Not on February 17, 2028."
  expect said("away March 3 to 10 2028 except March 5")
    == "Away: Every day from March 3, 2028 to March 10, 2028. Not on March 5, 2028."
}
