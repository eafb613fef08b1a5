; A later version of the customer's zone, from which the mail server's address was deleted.
$ORIGIN bakery.example.
$TTL 1h
@        IN SOA   ns1.hosting.example. hostmaster.hosting.example. (
                  2027010901 2h 15m 2w 5m )
         IN NS    ns1.hosting.example.
         IN A     192.0.2.10
         IN MX    10 mail.bakery.example
         IN TXT   "v=spf1 include:_spf.hosting.example -all"
*        IN A     192.0.2.10

www      IN CNAME site
Site     IN CNAME WWW
blog     IN CNAME pages.blogs.example.
         IN TXT   "verification=4f1c"
order    IN CNAME cart.shop
_acme-challenge.cakes IN TXT "mQ3x"

shop     IN NS    ns1.hosting.example.
