# RANGE           RP

# Two core routers share the global groups.
224.0.0.0/5       10.0.0.1
224.0.0.0/5       10.0.0.2

# Groups that stay inside the organization
239.0.0.0/8       10.0.1.1

# Video is spread over three routers.
239.1.0.0/16      10.0.2.1
239.1.0.0/16      10.0.2.2
239.1.0.0/16      10.0.2.3

# Market data
239.192.0.0/14    10.0.3.1
239.192.0.0/14    10.0.3.2
239.192.8.0/22    10.0.3.3
239.192.8.64/26   10.0.3.4

# Emergency paging
239.255.0.9/32    10.0.4.1
