network,site
127.0.0.0/8,London
10.1.0.0/16,London
10.2.0.0/16,Paris
10.9.0.0/16,
