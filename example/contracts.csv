sponsor,category,reads,per_episode,per_month
Acme Beds,mattresses,2,1,2
Doze,mattresses,2,1,2
Kale Box,meal kits,5,1,3
Tunnel VPN,software,4,2,3
