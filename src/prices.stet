// What the farm pays for bait, fuel and labor. A price holds from its day until the item's next
// price, so a rise doesn't change what earlier runs cost.
import error
import json { Json }
import sql { Row }
import time { Date }
import server/db { Page, Tx }
import server/http
import server/owned
import server/verbs { Verbs }
import ./access
import ./amounts { UnitPrice }
import ./calendar { Day }
import ./callers { Crew, Office }
import ./turns

pub fn add_routes(edit router: http.Router<Text>) {
  turns.add_read(edit router, "GET /prices", list_prices)
  router.change("PUT /prices/:item/:from", set_price)
  router.change("DELETE /prices/:item/:from", remove_price)
  turns.add_read(edit router, "GET /baits", list_baits)
}

const item_characters = ascii_set("abcdefghijklmnopqrstuvwxyz0123456789-")

// "fuel", "labor", or the name of a bait. It has one spelling, so that a bait's runs stay together.
pub type Item = Text where 1 <= it.size <= 40 and it.bytes.all(byte => item_characters.has(byte))

data Price is Json, Row { item: Text, from_day: Date, price: UnitPrice }
data NewPrice is Json { price: UnitPrice }
data Bait is Json, Row { name: Text }

fn list_prices(office: Office, paging: owned.Wanted<100>) -> Page<Price> {
  turns.read(:quick, () => db.page<Price>(access.prices(office), "item, from_day", paging.page()))
}

fn set_price(office: Office, edit tx: Tx, item: Item, from: Day, new: NewPrice) {
  tx.execute("""
    insert into {access.prices(office)} (item, from_day, price) values ({item}, {from}, {new.price})
    on conflict (item, from_day) do update set price = excluded.price
    """)
}

fn remove_price(office: Office, edit tx: Tx, item: Item, from: Day) {
  prices = access.prices(office)
  tx.must_change("delete from {prices} where item = {item} and from_day = {from}")

  unpriced_run = tx.one<Int>("""
    select id from {access.all_runs(office)}
    where {item} in (run.bait, 'fuel', 'labor')
      and not exists (select 1 from {prices} where item = {item} and from_day <= run.day)
    limit 1
    """)
  if unpriced_run is not none {
    fail error.conflict("A run would be left with no price.", code: "price_in_use")
  }
}

fn list_baits(crew: Crew, paging: owned.Wanted<100>) -> Page<Bait> {
  baits: sql.Rows<Bait> = """
    select item as name from {access.priced_items(crew)} priced where item not in ('fuel', 'labor')
    """
  turns.read(:quick, () => db.page<Bait>(baits, "name", paging.page()))
}
