import test_tabs { css, open_tab }

with test_tabs

test "the first visit shows an order in four parcels, and a clock that's sold out" {
  tab = open_tab("/")
  expect tab.texts(css(".parcel h3"))
    == ["Arrives Wed, Mar 3", "Arrives Mon, Mar 8", "Arrives Wed, Mar 10", "Arrives Tue, Mar 16"]
  expect tab.texts(css(".parcel .ships"))
    == ["Ships Mon, Mar 1", "Ships Mon, Mar 1", "Ships Fri, Mar 5", "Ships Fri, Mar 12"]
  expect tab.texts(css(".origin span:last-child"))
    == ["From Columbus", "From Reno", "From Dallas", "From Columbus"]
  expect tab.texts(css(".parcel .item")) == [
    "3 × Jazz record", "4 of 6 × Coffee mug", "2 of 6 × Coffee mug", "1 × Turntable",
    "2 × Speaker", "1 × Desk lamp",
  ]
  expect tab.texts(css(".parcel small")) == [
    "On the shelf",
    "On the shelf",
    "On the shelf",
    "On the shelf",
    "Stock due Mar 5",
    "Stock due Mar 12",
  ]
  expect tab.texts(css(".parcel footer strong")) == ["$131.68", "$24.58", "$420.67", "$62.90"]
  expect tab.texts(css(".unavailable .item")) == ["1 × Wall clock"]
  expect tab.texts(css(".unavailable small")) == ["Out of stock, with no more on the way."]
}
