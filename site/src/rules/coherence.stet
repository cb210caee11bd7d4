// The rules that an order keeps from its first confirmation on, counting shipped and unshipped
// parcels together. Every move and every change that's taken is proved to keep them.
import ./basket { Basket }
import ./catalog { Product, Warehouse }
import ./order { Order }
import ./parcel { Parcel, packed, shipped }
import ./plan { is_within_stock, keeps_sets_whole }
import ./quote { Shortage, lacking }
import ./shipment { Shipment }
import ./stock { Stock }

pub spec fn is_coherent(order: Order) -> Bool {
  confirmed = order.confirmed else return true
  was = confirmed.reopened
    else return accounts_for(confirmed.shipments, confirmed.shortages, order.basket, order.stock)

  accounts_for(confirmed.shipments, confirmed.shortages, was.basket, was.stock)
    and fits(parcels_gone(order), order.basket, order.stock)
    and every parcel in parcels_gone(order) { parcel.departure.day <= was.day }
}

// Every ordered unit is in exactly one parcel or is unavailable, and the parcels fit the order.
pub spec fn accounts_for(
  shipments: [Shipment],
  shortages: [Shortage],
  basket: Basket,
  stock: Stock,
) -> Bool {
  fits(parcels_in(shipments), basket, stock) and every product: Product {
    packed(parcels_in(shipments), product) + lacking(shortages, product) == basket.ordered(product)
  }
}

// They carry only what was ordered, none ships before its stock arrives, and sets travel together.
pub spec fn fits(parcels: [Parcel], basket: Basket, stock: Stock) -> Bool {
  (every product: Product { packed(parcels, product) <= basket.ordered(product) })
    and is_within_stock(parcels, stock)
    and every parcel in parcels { keeps_sets_whole(parcel.contents, basket) }
}

pub spec fn parcels_in(shipments: [Shipment]) -> [Parcel] {
  shipments.map(shipment => shipment.parcel)
}

// The shipments that are marked as shipped, each with its contents, warehouse, day, charge and
// address. One that has no address of its own has the order's last confirmed one.
pub spec fn marked(order: Order) -> [Shipment] {
  confirmed = order.confirmed else return []
  usual = if confirmed.reopened is some(was) { was.address } else { order.address }
  confirmed.shipments
    .filter(shipment => shipment.is_shipped)
    .map(shipment => Shipment { ..shipment, address: shipment.address else usual })
}

pub spec fn parcels_gone(order: Order) -> [Parcel] { parcels_in(marked(order)) }

// If some parcels fit an order, so do any of them.
pub proof fn marked_ones_fit(shipments: [Shipment], basket: Basket, stock: Stock) {
  claim if fits(parcels_in(shipments), basket, stock) {
    fits(parcels_in(shipments.filter(shipment => shipment.is_shipped)), basket, stock)
  }

  spec gone = parcels_in(shipments.filter(shipment => shipment.is_shipped))
  prove every product: Product {
    packed(gone, product) <= packed(parcels_in(shipments), product)
  }

  prove every product: Product {
    every warehouse: Warehouse {
      every day: Int {
        shipped(gone, product, warehouse, day)
          <= shipped(parcels_in(shipments), product, warehouse, day)
      }
    }
  }
}

// The order in which parcels are listed makes no difference.
pub proof fn any_order_fits(sorted: [Parcel], parcels: [Parcel], basket: Basket, stock: Stock) {
  require is_permutation(sorted, parcels)
  claim every product: Product { packed(sorted, product) == packed(parcels, product) }
  claim if fits(parcels, basket, stock) { fits(sorted, basket, stock) }
}
