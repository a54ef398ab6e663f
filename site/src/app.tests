import test_tabs
import ./helpers { open_game, shows }

with test_tabs

test "the ground is drawn in its bands" {
  tab = open_game()
  expect shows(tab, 1.5, 6.5, (210, 162, 86))
  expect shows(tab, 5.5, 6.5, (178, 100, 77))
  expect shows(tab, 10.5, 4.5, (227, 213, 186))
  expect shows(tab, 24.5, 4.5, (133, 147, 168))
  expect shows(tab, 1.5, 0.5, (151, 164, 121))
}
