#domain,#severity,#reject_media,#reject_reports,#public_comment,#obfuscate
trollpit.example,suspend,false,false,harassment,false
ragebait.example,suspend,false,false,"harassment, no moderation",false
freehost.example,suspend,false,false,open sign-ups used for spam,false
coinblast.test,suspend,false,false,crypto spam,false
dealbot.test,suspend,false,false,spam,false
scraper.test,suspend,false,false,scrapes posts without consent,false
bigtown.example,silence,false,false,slow to answer reports,false
edgelord.invalid,suspend,false,false,hate speech,false
doxx.invalid,suspend,false,false,publishes home addresses,false
sh**ow.example,suspend,false,false,threats,true
