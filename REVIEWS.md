# Reviews

## 2027-01-09, at 30e635e
**No bug was found.** All of this was tried on the built program, over HTTP.

- 1,500 random families of up to 6 contracts, 7 perks and 10 discounts, with rings, free contracts, ties,
  dates and two members' marks. Each contract's saving, the ranking, a plan of up to four contracts, and
  clearing away each contract matched a separate brute-force model.
- Odd names, percentages, months and query strings, and another family's token and ids.
- Retries under a key: at once, after a refusal, after a deletion and after `kill -9` and a restart.
- 400 marks from 20 members at once, a race past a quota, and 100 races to clear away both sources of an
  essential. One of the two was always refused.
- Slow plans at every quota, alone and 24 at once. Many of the 24 got 504 after 30 s, while another family
  was still answered in 0.03 s.

### For the owner to decide
Each of these was seen, and could hurt a user. All but 3 and 7 follow from rules in README.md or NOTES.md.

1. **A removed parent can take over the family.** Bob adds a second parent and keeps that token. Ann
   removes Bob. He uses the token to remove Ann (204), who then gets 401 and has no way back in.
2. **An essential can go with no warning.** Video is a perk of Internet, with a $15 replacement, and a
   member marks it essential. `DELETE` of Video gets 409, but clearing away Internet deletes it, its price
   and the mark, and the reply doesn't say that it was essential. Removing the member drops the mark too: a
   $60 contract that only they had marked essential is then canceled by the plan.
3. **A misspelled option is ignored,** though a misspelled field in a body gets 400. With one $10 contract,
   `plan?keep[]=ID` or `plan?Keep=ID` gets 200, and advises canceling the contract that was to be kept.
4. **Nothing after the twelfth month is shown.** A $10 contract has 12 months' notice, a $500 exit fee and
   an unpriced essential perk. Comparing it gets 200 and a saving of 0, with no word of the fee or the perk.
5. **Clearing away can refuse what the plan advised.** Internet is $60. Video is its used perk, with a $15
   replacement that keeps its perks, and Delivery is Video's unpriced essential perk. The plan cancels
   Internet, and clearing it away then gets 409 for Delivery. So does an essential whose last month is this
   one. This is the open question in NOTES.md.
6. **A worthwhile cancellation can look like a loss.** Internet is $60. Video is its unused perk, with a $5
   replacement that keeps its perks, and Delivery is Video's used perk, with a $70 replacement. Canceling
   saves -12000. With Video marked used, it saves 66000, and nothing hints at that.
7. **The plan's 10 seconds has little margin.** The family in `check_slowest_plan` (test/largest.py), which
   README.md puts at 4 s, took 5.7 to 8.9 s here, on a machine whose speed varied. Variants with 40 to 80
   rings, used marks, priced replacements and one replacement bought that keeps its perks took 6.4 to 12.1 s,
   one request at a time, and often over 10. That's past README.md's promise. It isn't counted as a bug,
   since no real family has 100 contracts that are all free through rings, and this machine is slower.

## 2027-01-09, a second review, at 281aec4
**No bug was found.** This one looked where the first didn't, on the running program, over HTTP.

- 600 larger random families, against a new model written from README.md. Half had 60 to 100 contracts, and
  a third were full of rings. About 3,500 comparisons with mixed months of notice matched line by line, or
  in what they refused. So did 300 plans of 7 to 10 contracts, with `keep`, `may_lose` and ties.
- Four copies of the server, started at once on an empty schema. Across them: twins under one key, parents
  who remove each other, and replaced tokens.
- 1,900 rounds of adding, comparing and clearing away, while database connections were being killed. Also a
  database that's unreachable, one that stalls, and a commit whose answer is lost. Every retry was done
  once, and no plan saw half of a write.
- 48 families writing at once, and 300 slow plans at once, during which another family's ranking took
  0.03 s. Among 30,000 other families, a small family's requests each took under 0.01 s.
- One key used by two members, by strangers signing up, after a new token, and for a 350 KB reply. The limit
  on sign-ups, odd JSON, months and queries, the wrong methods on `/cancel`, and README.md's example.

### For the owner to decide
Each of these was seen, and could hurt a user. 8 to 10 follow from rules in README.md or NOTES.md.

8. **The plan can advise losing an essential just after its year.** This is 4's limit, but it needs no long
   notice. Internet is $60 and used, and Trial is its perk through 2028-01. Backup is an unpriced essential
   perk of Trial or of Phone, which is $10. From 2027-02, the plan cancels Phone at once, with nothing in
   `running_out` or `given_up`. Clearing Phone away then gets 200, and Backup is gone from 2028-02. With
   `start=2027-03`, the same cancellation gets 409.
9. **The plan can save $10 and cost $480 the year after.** Take 8, and give Backup a $50 replacement and
   Phone a $200 exit fee through 2027-12. The plan cancels Phone in 2028-01, to save 1000. Being without it
   for the next twelve months saves -48000, and the reply has no hint of that.
10. **One lost reply can lock out an only parent for good.** They replace their own token under a key, and
    don't get the reply. The retry gets 401, as does everything else that they send.
11. **Clearing away ignores a body.** `POST /contracts/ID/cancel` with `{"month": "2027-06"}`, or with
    `?month=2027-06`, gets 200 and deletes at once. A parent who has just read the plan's `month` could
    send that, and there's no undo. An unknown field in a new contract gets 400.
12. **One parent's edit can silently undo another's.** Both read a $10 contract. Ann saves a $200 exit fee,
    and Bob then saves a price of $11 from his copy. Both get 204, the fee is gone, and the ranking says
    that canceling saves 13200, where Ann's fee would make it a loss.
13. **`/healthz` says `ok` while the database is unreachable,** and writes get 503. A load balancer would
    keep sending families to that copy.
