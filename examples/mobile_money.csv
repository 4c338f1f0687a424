What is the call about? [Sent money | Cash out | Bill | Airtime | PIN | Lost phone | Loan | Fraud],Did the caller pass the ID check?,Did a confirmation message arrive?,Was the balance reduced?,Is the number correct?,How long ago? [Under 2 hours | 2 to 24 hours | Over a day],Has the recipient withdrawn it?,Is the account locked?,Did the agent hand over the cash?,Is a loan overdue?,Action,Count
Sent money,,yes,,yes,,,,,,Read out the receipt number,610
Sent money,yes,yes,,no,Under 2 hours | 2 to 24 hours,no,,,,Freeze the amount and start a reversal,820
Sent money,yes,yes,,no,,yes,,,,Give the caller a reference and advise a police report,230
Sent money,yes,yes,,no,Over a day,no,,,,Open a dispute ticket,90
Sent money | Bill | Airtime,no,yes,,no,,,,,,Send the caller to a service centre with their ID,75
Sent money | Cash out | Bill | Airtime,,no,no,,,,no,,,Nothing was charged. Ask the caller to try again,900
Sent money | Cash out | Bill | Airtime,yes,no,no,,,,yes,,,Unlock the account,140
Sent money | Cash out | Bill | Airtime,no,no,no,,,,yes,,,Send the caller to a service centre with their ID,30
Sent money | Cash out | Bill | Airtime,,no,yes,,Under 2 hours,,,,,The payment is pending. Ask the caller to wait 2 hours,1100
Sent money | Bill | Airtime,,no,yes,,2 to 24 hours,,,,,Resend the message and check the status,260
Sent money | Cash out | Bill | Airtime,,no,yes,,Over a day,,,,,Open a dispute ticket,120
Cash out,,yes,,,,,,yes,,Read out the receipt number,40
Cash out,yes,yes,,,Under 2 hours,,,no,,Call the cash agent with the caller on hold,150
Cash out,yes,yes,,,2 to 24 hours | Over a day,,,no,,Open a dispute ticket,45
Cash out,no,yes,,,,,,no,,Send the caller to a service centre with their ID,12
Bill,,yes,,yes,Under 2 hours | 2 to 24 hours,,,,,Tell the caller that the biller posts within a day,280
Bill,,yes,,yes,Over a day,,,,,Email the receipt to the biller,70
Bill,yes,yes,,no,,,,,,Ask the biller to move the payment,95
Airtime,,yes,,yes,,,,,,Ask the caller to restart the phone and dial *144#,130
Airtime,yes,yes,,no,Under 2 hours,,,,,Reverse the unused airtime,160
PIN,yes,,,,,,no,,,Reset the PIN,700
PIN,yes,,,,,,yes,,,Unlock the account and reset the PIN,520
PIN,no,,,,,,,,,Send the caller to a service centre with their ID,210
Lost phone,yes,,,,,,,,,Suspend the wallet and book a SIM swap,330
Lost phone,no,,,,,,,,,Suspend the wallet for 24 hours,60
Loan,yes,,,,,,,,yes,Explain the amount due and offer a plan,190
Loan,yes,,,,,,,,no,Explain how the limit is set,240
Loan,no,,,,,,,,,Send the caller to a service centre with their ID,20
Fraud,,,yes,,,no,,,,Freeze the amount and pass the call to the fraud desk,85
Fraud,,,yes,,,yes,,,,Give the caller a reference and advise a police report,65
Fraud,,,no,,,,,,,Record the number and remind the caller never to share their PIN,170
