// What a customer has signed up for.
pub module
must only panic explicitly

import json { Json }
import ./amounts { Money, Quantity }
import ./meters { Meter, Name }
import ./pricing { Pricing }

// The free units come off first, and the tiers count from the first unit after them.
pub data Product { name: Name, meter: Meter, free_units: Quantity = 0, pricing: Pricing }

pub type Products = List<Product>
  where Set.of(it.map(product => product.name)).size == it.size, "must all have different names"

// The commitment is the least that the customer has promised to spend in a month.
pub data Plan { products: Products, commitment: Money = 0 }
pub Plan is Json
