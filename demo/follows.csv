domain,follows
bigtown.example,412
knitting.example,96
freehost.example,3
poets.freehost.example,27
bots.freehost.example,2
trollpit.example,4
antitrollpit.example,58
newsmirror.test,31
birders.test,140
