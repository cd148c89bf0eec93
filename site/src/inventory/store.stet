// The person's drawers, which are kept in their browser.
import storage
import ./sample

live saved = storage.slot("drawers", sample.stocked)

pub live owned = @saved.value
