# Trench context numbers

A TCP server that leases blocks of context numbers to an excavation's tablets, so that they can number what they find while they're offline. It never issues a number twice.
