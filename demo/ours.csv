#domain,#severity,#reject_media,#reject_reports,#public_comment,#obfuscate
doxx.invalid,suspend,false,false,doxxed one of our users,false
bigtown.example,silence,false,false,too many reports,false
