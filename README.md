# rma
Queues a repair depot's failed parts, and files RMA claims for them with their vendors' portals.

    rma scan SN-1001 HD-4T E12 2026-06-01    # serial, part number, failure code, purchase date
    rma remove SN-1001
    rma file
    rma report
