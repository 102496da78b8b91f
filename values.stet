// The one shape of a value, from the caller down to the store. twoheaps.stet gives both types to
// importers. They're in this folder so that all of the package can see an object's handle, and
// importers can't.

import ./store/slots { Handle }

// Refers to a script object. Use it only with the Heaps that it came from.
pub type Object { internal handle: Handle }

pub Object is Equal

// What a property or a weak map's entry holds.
pub type Value = number(Int) | text(Text) | object(Object)
