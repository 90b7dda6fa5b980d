# Sorting the Contact Cards

An HTTP service that plans how a radio club's volunteers sort sacks of contact cards into bundles.
