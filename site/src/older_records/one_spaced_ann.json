{"timetable":{"name":"Our school","period_count":2,"bells":[],"staff":[[1,{"name":"Ann  Lee","role":"teacher","other_subjects":[],"week":[[{"weekday":1,"period":2},{"teaching":{"classes":["7B"],"subject":"Maths","room":"M1"}}]],"has_left":false}],[2,{"name":"Ben Cole","role":"teacher","other_subjects":[],"week":[[{"weekday":1,"period":1},{"teaching":{"classes":["8A"],"subject":"Art","room":"A1"}}]],"has_left":false}]],"plan":{"rooms":{}}},"days":{"2027-03-01":{"date":"2027-03-01","absent":{"periods":[[2,[1,2,3,4,5,6,7,8,9,10,11,12,13,14,15,16]]]},"trips":{"periods":{}},"covers":[[{"period":1,"lesson":{"classes":["8A"],"subject":"Art","room":"A1"}},1]],"work_set":[],"is_filed":false}},"term_starts":[],"holidays":[],"is_sample":false}
