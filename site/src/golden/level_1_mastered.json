{"progress":{"skills":[{"streak":3,"open":[]},{"streak":3,"open":[]},{"streak":3,"open":[]},{"streak":3,"open":[]},{"streak":3,"open":[]}]},"attempt":{"problem":[{"kind":"robot","stock":15,"lead":1,"batch":20,"on_order":[0,0,20,0,0,0,0,0],"sales":[0,0,10,0,15,15,20,10],"goes_into":[]},{"kind":"arm","stock":5,"lead":1,"batch":10,"on_order":[0,0,10,0,0,0,0,0],"sales":[0,0,0,0,0,0,0,0],"goes_into":[{"parent":0,"quantity":2}]},{"kind":"head","stock":15,"lead":2,"batch":15,"on_order":[0,0,0,0,0,0,0,0],"sales":[0,0,0,0,0,0,0,0],"goes_into":[{"parent":0,"quantity":1}]},{"kind":"motor","stock":25,"lead":2,"batch":100,"on_order":[0,100,0,0,0,0,0,0],"sales":[0,0,0,0,0,0,0,0],"goes_into":[{"parent":0,"quantity":2},{"parent":1,"quantity":3},{"parent":2,"quantity":4}]}],"steps":["use"],"handed_in":[{"use":[null,null,null,null,null,null,null,null],"shortage":[null,null,null,null,null,null,null,null],"arrival":[null,null,null,null,null,null,null,null],"closing":[null,null,null,null,null,null,null,null],"order":[null,null,null,null,null,null,null,null]},{"use":[0,0,0,0,40,40,0,0],"shortage":[null,null,null,null,null,null,null,null],"arrival":[null,null,null,null,null,null,null,null],"closing":[null,null,null,null,null,null,null,null],"order":[null,null,null,null,null,null,null,null]},{"use":[0,0,0,0,20,20,0,0],"shortage":[null,null,null,null,null,null,null,null],"arrival":[null,null,null,null,null,null,null,null],"closing":[null,null,null,null,null,null,null,null],"order":[null,null,null,null,null,null,null,null]},{"use":[0,0,60,150,160,40,0,0],"shortage":[null,null,null,null,null,null,null,null],"arrival":[null,null,null,null,null,null,null,null],"closing":[null,null,null,null,null,null,null,null],"order":[null,null,null,null,null,null,null,null]}],"draft":{"texts":{"use":["","","","","","","",""],"shortage":["","","","","","","",""],"arrival":["","","","","","","",""],"closing":["","","","","","","",""],"order":["","","","","","","",""]},"helped":[]}},"number":2,"stress":{"step":"use","slip":"counted_once"}}
