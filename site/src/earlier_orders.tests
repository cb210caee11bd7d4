// Orders that earlier versions of the page saved, in the very text that they wrote.
import json
import test_tabs { open_blank_tab, open_tab, role }
import ./helpers {
  download, january_8, read_all, reference, set_time, start_order, statuses, travel_times,
}
import ./stored { open_saved, saved_book, saved_order, store_single_order }
import ./rules/reader { read_text }

with test_tabs

// As the page wrote it when it kept only one. Two mugs and their delivery come to $39.70.
const single_order: Text =
  `{"number":10490,"date":"2027-02-24","customer":"Ada","address":"1 Elm St",`
    + `"basket":{"lines":[["mug",{"quantity":2}]]},"stock":{"shelves":[[["mug","reno"],1]],`
    + `"deliveries":[{"id":1,"product":"mug","warehouse":"reno","due":"2027-03-15","quantity":8}]},`
    + `"terms":{"discount":{"percent":0.000},"tax_rate":7.000,"delivery_fee":12.95},`
    + `"preference":"fewest"}`

test "the single order of the earlier page opens unchanged, and references go on from its own" {
  tab = open_blank_tab()
  store_single_order(tab, single_order)
  tab.visit("/")
  expect reference(tab) == "AF-10490" and read_all(tab, ".sum dd") == ["$39.70", "$39.70"]
  start_order(tab)
  expect reference(tab) == "AF-10491" and saved_book(tab).orders.keys() == [10_490, 10_491]
  tab.click("Undo")
  expect json.encode(saved_order(tab)) == single_order.replace(`"terms"`, `"travel":{},"terms"`)
}

test "a tab that still has the earlier page loses no order, and its reference isn't given again" {
  tab = open_tab("/")
  start_order(tab)
  store_single_order(tab, single_order)
  start_order(tab)
  expect saved_book(tab).orders.keys() == [10_482, 10_483, 10_491]
}

test "a single order that can't be read gives way to the example, and the agent is told" {
  warning = "The saved order couldn't be read, so this is an example."
  tab = open_blank_tab()
  store_single_order(tab, single_order.replace(`"quantity":2`, `"quantity":-2`))
  tab.visit("/")
  expect tab.is_visible(warning)
  tab.click("One more Jazz record")
  tab.reload()
  expect not tab.is_visible(warning)
}

test "an order that was saved before orders could be confirmed is a draft, and can be" {
  tab = open_saved([single_order], change_count: 3)
  expect statuses(tab) == ["Draft"]
  tab.click("Confirm the order")
  tab.reload()
  expect statuses(tab) == ["Confirmed"] and read_all(tab, ".total dd") == ["$39.70"]
}

// The rest is the opening example of January 8, as the page saved and worded it before an order had
// its own travel times, or a parcel its own address.
const start = `{"number":10482,"date":"2027-01-08",`

const entries: Text =
  `"customer":"Maya Okafor","address":"418 Juniper Street\nPittsburgh, PA 15222",`
    + `"basket":{"lines":[["turntable",{"quantity":1,"set":"a"}],["speaker",{"quantity":2,`
    + `"set":"a"}],["record",{"quantity":3}],["mug",{"quantity":6}],["lamp",{"quantity":1}],`
    + `["clock",{"quantity":1}]]},"stock":{"shelves":[[["turntable","columbus"],0],[["turntable",`
    + `"dallas"],3],[["turntable","reno"],2],[["speaker","columbus"],0],[["speaker","dallas"],1],`
    + `[["speaker","reno"],0],[["record","columbus"],14],[["record","dallas"],0],[["record",`
    + `"reno"],20],[["armchair","columbus"],1],[["armchair","dallas"],0],[["armchair","reno"],1],`
    + `[["lamp","columbus"],0],[["lamp","dallas"],0],[["lamp","reno"],0],[["bulb","columbus"],60],`
    + `[["bulb","dallas"],25],[["bulb","reno"],48],[["pot","columbus"],0],[["pot","dallas"],7],`
    + `[["pot","reno"],3],[["bowl","columbus"],18],[["bowl","dallas"],4],[["bowl","reno"],0],`
    + `[["mug","columbus"],4],[["mug","dallas"],0],[["mug","reno"],40],[["glass","columbus"],2],`
    + `[["glass","dallas"],36],[["glass","reno"],12],[["clock","columbus"],0],[["clock","dallas"],`
    + `0],[["clock","reno"],0],[["planter","columbus"],9],[["planter","dallas"],5],[["planter",`
    + `"reno"],0]],"deliveries":[{"id":1,"product":"speaker","warehouse":"dallas",`
    + `"due":"2027-01-14","quantity":12},{"id":2,"product":"armchair","warehouse":"columbus",`
    + `"due":"2027-01-18","quantity":4},{"id":3,"product":"lamp","warehouse":"columbus",`
    + `"due":"2027-01-21","quantity":6},{"id":4,"product":"mug","warehouse":"columbus",`
    + `"due":"2027-01-21","quantity":24},{"id":5,"product":"speaker","warehouse":"reno",`
    + `"due":"2027-01-22","quantity":8},{"id":6,"product":"lamp","warehouse":"reno",`
    + `"due":"2027-01-26","quantity":10},{"id":7,"product":"bowl","warehouse":"columbus",`
    + `"due":"2027-01-27","quantity":30},{"id":8,"product":"mug","warehouse":"dallas",`
    + `"due":"2027-01-29","quantity":48}]},"terms":{"discount":{"percent":10.000},"tax_rate":7.000,`
    + `"delivery_fee":12.95},"preference":"soonest"`

const confirmed: Text =
  `,"confirmed":{"shipments":[{"parcel":{"departure":{"warehouse":"columbus","day":20826},`
    + `"contents":[["record",3],["mug",4]]},"charge":{"goods":133.97,"discount":13.40,"tax":8.44,`
    + `"delivery":2.67},"stock_due":[],"is_shipped":false},`
    + `{"parcel":{"departure":{"warehouse":"reno","day":20826},"contents":[["mug",2]]},`
    + `"charge":{"goods":25.00,"discount":2.50,"tax":1.58,"delivery":0.50},"stock_due":[],`
    + `"is_shipped":false},{"parcel":{"departure":{"warehouse":"dallas","day":20832},`
    + `"contents":[["turntable",1],["speaker",2]]},"charge":{"goods":428.00,"discount":42.80,`
    + `"tax":26.96,"delivery":8.51},"stock_due":[["speaker",20832]],"is_shipped":false},`
    + `{"parcel":{"departure":{"warehouse":"columbus","day":20839},"contents":[["lamp",1]]},`
    + `"charge":{"goods":64.00,"discount":6.40,"tax":4.03,"delivery":1.27},"stock_due":[["lamp",`
    + `20839]],"is_shipped":false}],"shortages":[{"product":"clock","quantity":1,`
    + `"cause":"out_of_stock"}]`

const draft_order: Text = start + entries + `}`
const confirmed_order: Text = start + entries + confirmed + `}}`

// Reno's parcel has shipped, and the lamp has been removed.
fn revised_order(entered: Str = entries) -> Text {
  until_mark = `"delivery":0.50},"stock_due":[],"is_shipped":`
  start
    + entered.replace(`["lamp",{"quantity":1}],`, "")
    + confirmed.replace("{until_mark}false", "{until_mark}true")
    + `,"reopened":{"day":20826,`
    + entries
    + `}}}`
}

const first_text = """
  Alder & Finch
  Order AF-10482, placed Fri, Jan 8, 2027

  Your order is coming in 4 parcels.
  We charge for each parcel when it ships, so you'll
  see 4 charges on your card. Together they come to
  $639.83. We're sorry that we can't send 1 item,
  listed below.

  Deliver to:
    Maya Okafor
    418 Juniper Street
    Pittsburgh, PA 15222

  PARCEL 1 OF 4
  ----------------------------------------------------
  Arrives Tue, Jan 12, 2027.
  Ships from Columbus on Fri, Jan 8, 2027.
    3 x Jazz record                             $83.97
    4 of 6 x Coffee mug                         $50.00
    Discount                                   -$13.40
    Tax                                          $8.44
    Delivery                                     $2.67
    Charged on Fri, Jan 8, 2027                $131.68

  PARCEL 2 OF 4
  ----------------------------------------------------
  Arrives Fri, Jan 15, 2027.
  Ships from Reno on Fri, Jan 8, 2027.
    2 of 6 x Coffee mug                         $25.00
    Discount                                    -$2.50
    Tax                                          $1.58
    Delivery                                     $0.50
    Charged on Fri, Jan 8, 2027                 $24.58

  PARCEL 3 OF 4
  ----------------------------------------------------
  Arrives Tue, Jan 19, 2027.
  Ships from Dallas on Thu, Jan 14, 2027.
  Waiting for stock: Speaker.
    1 x Turntable (Set A)                      $249.00
    2 x Speaker (Set A)                        $179.00
    Discount                                   -$42.80
    Tax                                         $26.96
    Delivery                                     $8.51
    Charged on Thu, Jan 14, 2027               $420.67

  PARCEL 4 OF 4
  ----------------------------------------------------
  Arrives Mon, Jan 25, 2027.
  Ships from Columbus on Thu, Jan 21, 2027.
  Waiting for stock: Desk lamp.
    1 x Desk lamp                               $64.00
    Discount                                    -$6.40
    Tax                                          $4.03
    Delivery                                     $1.27
    Charged on Thu, Jan 21, 2027                $62.90

  UNAVAILABLE, AND NOT CHARGED
  ----------------------------------------------------
    1 x Wall clock
      Out of stock, with no more on the way.

  WHOLE ORDER
  ----------------------------------------------------
    Goods                                      $650.97
    Discount                                   -$65.10
    Tax                                         $41.01
    Delivery                                    $12.95
    Order total                                $639.83

  Extra parcels cost you nothing. The order's
  discount, tax and delivery fee are shared among them
  by the value of their goods.

  Items in the same set travel together.

  """

const revised_text = """
  Alder & Finch
  Order AF-10482, placed Fri, Jan 8, 2027
  Proposed revision, dated Fri, Jan 8, 2027
  Not yet confirmed

  WHAT HAS CHANGED
  ----------------------------------------------------
    Desk lamp
      Before: 1 ordered; 1 arriving Mon, Jan 25, 2027
      Now: not in the order
    Order total
      Before: $639.83
      Now: $578.20

  Your order is coming in 3 parcels.
  We charge for each parcel when it ships, so you'll
  see 3 charges on your card. Together they come to
  $578.20. We're sorry that we can't send 1 item,
  listed below.

  Deliver to:
    Maya Okafor
    418 Juniper Street
    Pittsburgh, PA 15222

  PARCEL 1 OF 3
  ----------------------------------------------------
  Arrives Tue, Jan 12, 2027.
  Ships from Columbus on Fri, Jan 8, 2027.
    3 x Jazz record                             $83.97
    4 of 6 x Coffee mug                         $50.00
    Discount                                   -$13.40
    Tax                                          $8.44
    Delivery                                     $2.97
    Charged on Fri, Jan 8, 2027                $131.98

  PARCEL 2 OF 3 (SHIPPED)
  ----------------------------------------------------
  Arrives Fri, Jan 15, 2027.
  Shipped from Reno on Fri, Jan 8, 2027.
    2 of 6 x Coffee mug                         $25.00
    Discount                                    -$2.50
    Tax                                          $1.58
    Delivery                                     $0.50
    Charged on Fri, Jan 8, 2027                 $24.58

  PARCEL 3 OF 3
  ----------------------------------------------------
  Arrives Tue, Jan 19, 2027.
  Ships from Dallas on Thu, Jan 14, 2027.
  Waiting for stock: Speaker.
    1 x Turntable (Set A)                      $249.00
    2 x Speaker (Set A)                        $179.00
    Discount                                   -$42.80
    Tax                                         $26.96
    Delivery                                     $9.48
    Charged on Thu, Jan 14, 2027               $421.64

  UNAVAILABLE, AND NOT CHARGED
  ----------------------------------------------------
    1 x Wall clock
      Out of stock, with no more on the way.

  WHOLE ORDER
  ----------------------------------------------------
    Goods                                      $586.97
    Discount                                   -$58.70
    Tax                                         $36.98
    Delivery                                    $12.95
    Order total                                $578.20
    Charged so far                              $24.58
    Still to be charged                        $553.62

  Any parcel that had shipped before this revision
  keeps its charge. The others share what's left of
  the discount, tax and delivery fee, by the value of
  their goods.

  Items in the same set travel together.

  """

test "a draft, a confirmed order and a revision that were saved earlier keep their text"
    with Clock = january_8() {
  (order, status, text) = each(
    (draft_order, "Draft", first_text.replace("2027\n\nYour", "2027\nNot yet confirmed\n\nYour")),
    (confirmed_order, "Confirmed", first_text),
    (revised_order(), "Being revised", revised_text),
  )
  tab = open_saved([order])
  expect statuses(tab) == [status] and download(tab) == text
  expect travel_times(tab) == ["2", "3", "5"]
}

test "a parcel that had shipped keeps its dates when its time changes, and discarding still works"
    with Clock = january_8() {
  tab = open_saved([revised_order()])
  set_time(tab, "Reno", "15")
  expect download(tab) == revised_text
  tab.click("Discard the revision")
  expect travel_times(tab) == ["2", "3", "5"]
}

fn to_elm(entered: Str) -> Text {
  entered
    .replace("418 Juniper Street", "9 Elm Street")
    .replace("Pittsburgh, PA 15222", "Austin, TX 78701")
}

// Parcels 1 to 3 had shipped when a revision to Elm Street was confirmed.
fn moved_order() -> Text {
  start
    + to_elm(entries)
    + confirmed.replace("false", "true").replace(`true}],`, `false}],`)
    + `,"revision":{"number":1,"day":20833,"before":{"products":[["turntable",{"ordered":1,`
    + `"arrivals":[[20837,1]]}],["speaker",{"ordered":2,"arrivals":[[20837,2]]}],["record",`
    + `{"ordered":3,"arrivals":[[20830,3]]}],["mug",{"ordered":6,"arrivals":[[20830,4],[20833,2]]}],`
    + `["lamp",{"ordered":1,"arrivals":[[20843,1]]}],["clock",{"ordered":1,"arrivals":[]}]],`
    + `"total":639.83,"address":["418 Juniper Street","Pittsburgh, PA 15222"]}}}}`
}

const moved_text = """
  Alder & Finch
  Order AF-10482, placed Fri, Jan 8, 2027
  Revision 1, dated Fri, Jan 15, 2027

  WHAT HAS CHANGED
  ----------------------------------------------------
    New address
      9 Elm Street
      Austin, TX 78701

  Your order is coming in 4 parcels.
  We charge for each parcel when it ships, so you'll
  see 4 charges on your card. Together they come to
  $639.83. We're sorry that we can't send 1 item,
  listed below.

  Deliver to:
    Maya Okafor
    9 Elm Street
    Austin, TX 78701

  PARCEL 1 OF 4 (SHIPPED)
  ----------------------------------------------------
  Arrives Tue, Jan 12, 2027.
  Shipped from Columbus on Fri, Jan 8, 2027.
    3 x Jazz record                             $83.97
    4 of 6 x Coffee mug                         $50.00
    Discount                                   -$13.40
    Tax                                          $8.44
    Delivery                                     $2.67
    Charged on Fri, Jan 8, 2027                $131.68

  PARCEL 2 OF 4 (SHIPPED)
  ----------------------------------------------------
  Arrives Fri, Jan 15, 2027.
  Shipped from Reno on Fri, Jan 8, 2027.
    2 of 6 x Coffee mug                         $25.00
    Discount                                    -$2.50
    Tax                                          $1.58
    Delivery                                     $0.50
    Charged on Fri, Jan 8, 2027                 $24.58

  PARCEL 3 OF 4 (SHIPPED)
  ----------------------------------------------------
  Arrives Tue, Jan 19, 2027.
  Shipped from Dallas on Thu, Jan 14, 2027.
    1 x Turntable (Set A)                      $249.00
    2 x Speaker (Set A)                        $179.00
    Discount                                   -$42.80
    Tax                                         $26.96
    Delivery                                     $8.51
    Charged on Thu, Jan 14, 2027               $420.67

  PARCEL 4 OF 4
  ----------------------------------------------------
  Arrives Mon, Jan 25, 2027.
  Ships from Columbus on Thu, Jan 21, 2027.
  Waiting for stock: Desk lamp.
    1 x Desk lamp                               $64.00
    Discount                                    -$6.40
    Tax                                          $4.03
    Delivery                                     $1.27
    Charged on Thu, Jan 21, 2027                $62.90

  UNAVAILABLE, AND NOT CHARGED
  ----------------------------------------------------
    1 x Wall clock
      Out of stock, with no more on the way.

  WHOLE ORDER
  ----------------------------------------------------
    Goods                                      $650.97
    Discount                                   -$65.10
    Tax                                         $41.01
    Delivery                                    $12.95
    Order total                                $639.83
    Charged so far                             $576.93
    Still to be charged                         $62.90

  Any parcel that had shipped before this revision
  keeps its charge. The others share what's left of
  the discount, tax and delivery fee, by the value of
  their goods.

  Items in the same set travel together.

  """

test "an order whose new address was confirmed earlier has the text that it had"
    with Clock = january_8() {
  expect download(open_saved([moved_order()])) == moved_text
}

test "parcels that were saved earlier take their order's last confirmed address"
    with Clock = january_8() {
  (order, last, count) = each(
    (moved_order(), "9 Elm Street", 3),
    (revised_order(entered: to_elm(entries)), "418 Juniper Street", 1),
  )
  tab = open_saved([order])
  if statuses(tab) == ["Confirmed"] { tab.click("Revise") }
  tab.click(role(:tab, "Confirmation"))
  tab.type("Address", "70 Bay Road")
  tab.click("Confirm the revision")
  expect read_text(download(tab)).parcels.count(parcel => parcel.address.first() == last) == count
}
