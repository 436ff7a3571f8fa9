{"seed":1,"turn":2,"kept":[{"site":5,"design":{"dam":7,"wheel":"undershot","works":"gristmill","ponds_at_night":true},"marks":[4]}]}