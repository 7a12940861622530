// What the depot sells and whom it sells to, and the amounts that describe it.
import json { Json }
import time { Date }

// What the depot calls a product, a shop, a route or a van. It can go in a URL as it is.
pub type Code = Text where is_code(it), "must be 1 to 32 letters, digits, hyphens or underscores"

fn is_code(text: Str) -> Bool {
  1 <= text.size <= 32 and text.bytes.all(b => b is 'a'..='z' | 'A'..='Z' | '0'..='9' | '-' | '_')
}

pub type Name = Text where 1 <= it.char_count() <= 100

// What a request may call a product or a shop. A name that an earlier version saved may be blank.
pub type NewName = Text
  where not it.is_blank() and it.char_count() <= 100, "must have 1 to 100 characters"

pub type Rupees = Decimal(2)
pub type Price = Rupees where 0 < it <= 1_000_000
pub type CreditLimit = Rupees where 0 <= it <= 1_000_000_000
pub type Balance = Rupees where -1_000_000_000 <= it <= 1_000_000_000  // negative if paid ahead
pub type Credit = Rupees where 0 <= it <= 2_000_000_000  // what a shop may still spend

pub type Stock = Int where 0 <= it <= 1_000_000_000  // in units
pub type Packs = Int where 0 <= it <= 1_000          // of one product, for one shop
pub type Units = Int where 1 <= it <= 10_000         // in one pack, or in one offer

// For every `buy` paid units of its product, a shop gets `free` units of `gift`, which may be the
// same product.
pub data Offer is Json { buy: Units, free: Units, gift: Code }

pub data Product { name: Name, pack_size: Units, pack_price: Price, offer: Offer?, stock: Stock }

// A salesperson's round of shops, and the van that delivers to them. `salesperson` is a member's
// id.
pub data Route { salesperson: Text, van: Code }

// A van calls at a route's shops from the lowest stop to the highest.
pub type Stop = Int where 1 <= it <= 1_000_000

// How many more packs each of a shop's lines gets at the end of a round of dealing.
pub type ExtraPacks = Int where 0 <= it <= 9

pub data Shop {
  name: Name,
  route: Code,
  stop: Stop,
  credit_limit: CreditLimit,
  owes: Balance,
  last_evening: Date? = none,  // the latest to be committed with an order of this shop's
  extra_packs: ExtraPacks = 0,
}

// A shop may owe more than its limit, if that was lowered. It then has no credit until it pays.
pub fn Shop.credit(self) -> Credit {
  claim result == 0 or @owes + result == @credit_limit
  claim @owes + result >= @credit_limit

  if @owes < @credit_limit { @credit_limit - @owes } else { 0 }
}

expect is_code("Soap-100g_a") and is_code("x".repeat(32))
expect ["", "a b", "a/b", "..", "चाय", "x".repeat(33)].all(text => not is_code(text))
