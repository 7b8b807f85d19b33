# Boiler Emission Cap

An HTTP service that totals a plant's stack emissions against a rolling twelve-month cap.
