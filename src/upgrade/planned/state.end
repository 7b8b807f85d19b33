
1219843948 7786 12 2 5703
