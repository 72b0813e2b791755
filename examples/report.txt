Timeline
From                      Until                     First      Second
Mon 2027-03-22 00:00 GMT  Mon 2027-03-22 09:00 GMT  Dee        Eve
Mon 2027-03-22 09:00 GMT  Tue 2027-03-23 18:00 GMT  Cy         Ann
Tue 2027-03-23 18:00 GMT  Wed 2027-03-24 09:00 GMT  Bo         Ann
Wed 2027-03-24 09:00 GMT  Fri 2027-03-26 18:00 GMT  Cy         Ann
Fri 2027-03-26 18:00 GMT  Sat 2027-03-27 00:00 GMT  Eve        Dee
Sat 2027-03-27 00:00 GMT  Sun 2027-03-28 12:00 BST  Dee        -
Sun 2027-03-28 12:00 BST  Sun 2027-03-28 18:00 BST  UNCOVERED  -
Sun 2027-03-28 18:00 BST  Mon 2027-03-29 00:00 BST  Dee        -
Mon 2027-03-29 00:00 BST  Mon 2027-03-29 09:00 BST  Eve        Dee
Mon 2027-03-29 09:00 BST  Thu 2027-04-01 00:00 BST  Ann        Bo

Uncovered
From                      Until                     Hours  Why
Sun 2027-03-28 12:00 BST  Sun 2027-03-28 18:00 BST   6:00  everyone who could be called is absent

Standby pay
Person  Hours first  Hours second     Pay
Ann           63:00        105:00  237.00
Bo            15:00         63:00   72.75
Cy            90:00          0:00  234.00
Dee           50:00         15:00  159.75
Eve           15:00          9:00   79.50

Holidays
Person  Hours first  Share  Hours second  Share
Ann           15:00  31.3%         18:00  37.5%
Bo             0:00   0.0%         15:00  31.3%
Cy            18:00  37.5%          0:00   0.0%
Dee            0:00   0.0%         15:00  31.3%
Eve           15:00  31.3%          0:00   0.0%
