
4051223730 8870 12 2 5916
