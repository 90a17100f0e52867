{"progress":{"skills":[{"streak":0},{"streak":1,"open":[]},{"streak":0,"slip":"too_few_batches","open":["one_batch"]},{"streak":1,"open":[]},{"streak":1,"open":[]}]},"attempt":{"problem":[{"kind":"bicycle","stock":20,"lead":1,"batch":10,"on_order":[0,0,0,10,0,0,0,0],"sales":[0,0,20,0,15,0,15,25],"goes_into":[]},{"kind":"wheel","stock":15,"lead":2,"batch":15,"on_order":[0,0,0,15,0,0,0,0],"sales":[0,0,0,0,0,0,0,0],"goes_into":[{"parent":0,"quantity":2}]},{"kind":"bolt","stock":110,"lead":1,"batch":60,"on_order":[0,0,0,60,0,0,0,0],"sales":[0,0,0,0,0,0,0,0],"goes_into":[{"parent":0,"quantity":2},{"parent":1,"quantity":3}]}],"steps":["use","shortage","arrival","closing","order"],"handed_in":[{"use":[null,null,null,null,null,null,null,null],"shortage":[0,0,0,0,5,0,10,25],"arrival":[0,0,0,0,10,0,10,10],"closing":[20,20,0,10,5,5,0,-15],"order":[0,0,0,10,0,10,10,0]}],"draft":{"texts":{"use":["","","","2.","","","",""],"shortage":["","","","","","","",""],"arrival":["","","","","","","",""],"closing":["","","","","","","",""],"order":["","","","","","","",""]},"helped":["use"]}},"number":1}
