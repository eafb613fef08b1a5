; The zone that bakery.example delegates its shop to.
$ORIGIN shop.bakery.example.
$TTL 1h
@        IN SOA   ns1.hosting.example. hostmaster.hosting.example. 2027010801 2h 15m 2w 5m
         IN NS    ns1.hosting.example.
         IN A     192.0.2.30
cart     IN CNAME @
