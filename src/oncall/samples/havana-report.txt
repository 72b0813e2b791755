Timeline
From                      Until                     First      Second
Sat 2024-11-02 00:00 CDT  Sat 2024-11-02 08:45 CDT  UNCOVERED  -
Sat 2024-11-02 08:45 CDT  Sun 2024-11-03 00:20 CDT  Ann        Bo
Sun 2024-11-03 00:20 CDT  Sun 2024-11-03 01:10 CST  UNCOVERED  -
Sun 2024-11-03 01:10 CST  Sun 2024-11-03 08:45 CST  Ann        Bo
Sun 2024-11-03 08:45 CST  Mon 2024-11-04 08:45 CST  Bo         Ann
Mon 2024-11-04 08:45 CST  Tue 2024-11-05 00:00 CST  Ann        Bo

Uncovered
From                      Until                     Hours  Why
Sat 2024-11-02 00:00 CDT  Sat 2024-11-02 08:45 CDT   8:45  no layer applies
Sun 2024-11-03 00:20 CDT  Sun 2024-11-03 01:10 CST   1:50  everyone who could be called is absent

Standby pay
Person  Hours first  Hours second     Pay
Ann           38:25         24:00  139.27
Bo            24:00         38:25  122.71

Holidays
Person  Hours first  Share  Hours second  Share
Ann            7:55  31.7%         15:15  61.0%
Bo            15:15  61.0%          7:55  31.7%
