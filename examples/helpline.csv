What is the call about? [Sent money | Cash out | Airtime | PIN],Did a confirmation message arrive?,Was the balance reduced?,Is the number correct?,More than 24 hours ago?,Did the caller pass the ID check?,Action,Count
Sent money,yes,,yes,,,Read out the receipt number and ask the recipient to check their balance,310
Sent money | Airtime,yes,,no,no,yes,Freeze the amount and start a reversal,140
Sent money,yes,,no,yes,yes,Open a dispute ticket for the back office,35
Sent money | Airtime,yes,,no,,no,Send the caller to a service centre with their ID,25
Sent money,no,no,,,,Nothing was charged. Ask the caller to try again,260
Sent money,no,yes,,no,,The payment is pending. It will finish or be refunded within 24 hours,420
Sent money,no,yes,,yes,,Open a dispute ticket for the back office,60
Cash out,no,no,,,,Nothing was charged. Ask the caller to try again,90
Cash out,no,yes,,no,,The payment is pending. It will finish or be refunded within 24 hours,110
Cash out,no,yes,,yes,,Open a dispute ticket for the back office,20
Cash out,yes,,,,,Call the cash agent and confirm the payout,75
Airtime,no,no,,,,Nothing was charged. Ask the caller to try again,70
Airtime,no,yes,,no,,The payment is pending. It will finish or be refunded within 24 hours,55
Airtime,no,yes,,yes,,Open a dispute ticket for the back office,10
Airtime,yes,,yes,,,Ask the caller to restart the phone and check their airtime,45
PIN,,,,,yes,Reset the PIN and send a temporary one by SMS,240
PIN,,,,,no,Send the caller to a service centre with their ID,65
