# TIME NODE MODEM BONDED/PROVISIONED EVENT
2027-01-06T00:00:00Z N12 00:1a:2b:00:00:01 32/32 status
2027-01-06T00:00:00Z N14 00:1a:2b:00:00:04 23/24 status
2027-01-06T08:15:00Z N12 00:1a:2b:00:00:01 31/32 lost 17
2027-01-06T08:20:00Z N12 00:1a:2b:00:00:01 29/32 lost 18,19
2027-01-06T09:00:00Z N12 00:1a:2b:00:00:02 31/32 lost 4
2027-01-06T09:30:00Z N12 00:1a:2b:00:00:02 32/32 restored 4
2027-01-06T21:40:00Z N12 00:1a:2b:00:00:03 0/32 status
