from,to,km
Ford,Ridge,4.2
Ford,Lake,11.5
Ford,Gate,6
Ridge,Lake,8.3
Ridge,Gate,7.4
Lake,Gate,14
