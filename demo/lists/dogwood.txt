# Dogwood's own findings
trollpit.example        # brigaded our users in March
bots.freehost.example   # hundreds of spam accounts
coinblast.test          # scam links
*.invalid               # throwaway domains
