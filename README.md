# Whose Goods at Midnight

An HTTP service on Postgres that works out who owned each shipment in transit when the month closed.
