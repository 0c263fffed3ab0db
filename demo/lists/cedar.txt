# Cedar's list, which began as a copy of Alder's
trollpit.example
ragebait.example
freehost.example
coinblast.test
dealbot.test
scraper.test
edgelord.invalid
doxx.invalid
