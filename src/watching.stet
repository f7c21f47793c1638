// The rule for which changes a home's watchers are told of. It uses no database.
import json { Json }
import sql { Row }
import ./matching { Home }

pub type AlertKind = price_cut | price_rise | off_market | back_on_market
pub AlertKind is Json
pub AlertKind is Row

pub fn alert_for(before: Home, after: Home) -> AlertKind? {
  claim (result == :price_cut) == (stays_for_sale(before, after) and after.price < before.price)
  claim (result == :price_rise) == (stays_for_sale(before, after) and after.price > before.price)
  claim (result == :off_market) == (before.status is :for_sale and is_off_market(after))
  claim (result == :back_on_market) == (is_off_market(before) and after.status is :for_sale)

  // An agent's draft is never sent to a buyer, and a change that's sent twice alerts them once.
  claim if is_off_market(before) and is_off_market(after) { result is none }
  claim if identical(before, after) { result is none }

  match (before.status, after.status) {
    (:for_sale, :for_sale) if after.price < before.price => :price_cut
    (:for_sale, :for_sale) if after.price > before.price => :price_rise
    (:for_sale, :for_sale) => none
    (:for_sale, _) => :off_market
    (_, :for_sale) => :back_on_market
    else => none
  }
}

spec fn stays_for_sale(before: Home, after: Home) -> Bool {
  before.status is :for_sale and after.status is :for_sale
}

spec fn is_off_market(home: Home) -> Bool { home.status is :sold | :withdrawn }
