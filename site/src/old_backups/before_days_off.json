{"title":"Sale","holidays":{"2027-12-27":"Holiday","2027-12-28":"Holiday"},"dismissed":[],"clauses":[{"label":"1","marker":"1.","text":"The Supplier shall report within 1 month after completion, or 5 weeks after a request."}],"events":[[1,{"name":"Completion","date":"2027-11-25"}]],"duties":{"all":[[2,{"party":"Supplier","action":"Report","trigger":{"event":1},"allowance":{"count":1,"unit":"months","direction":"after"},"clause":0,"marks":[]}]],"depths":[[2,0]]},"identity":{"random":"ffffffff-ffff-ffff-ffff-ffffffffffff"},"next_id":3}
