domain,reason
trollpit.example,admin joins in the harassment
bots.freehost.example,spam wave
doxx.invalid,doxxing
newsmirror.test,reposts without credit
