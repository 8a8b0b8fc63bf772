0..35	450ms	“Run!” oh-LOH-ree eh-BOON shouted.
35..117	1800ms	It was the forty-third of aw-PEH thirty twenty-one, and Doctor J oh-KAH-for still owed her two thousand five hundred naira fifty kobo...
117..148	450ms	He had walked three point five kilometres by five P M.
148..165	900ms	Nobody followed.
