// The state that the screens share.
import ./made_up
import ./search
import ./strikes { Strikes }

pub live listings = made_up.listings()
pub live appraised = search.appraise_all(@listings, Strikes {})
