; The hosting company's own zone.
$ORIGIN hosting.example.
$TTL 1h
@        IN SOA   ns1 hostmaster 2027010801 2h 15m 2w 5m
         IN NS    ns1
ns1      IN A     198.51.100.53
_spf     IN TXT   "v=spf1 ip4:198.51.100.0/24 include:bakery.example ~all"
