# Notes

## Open questions
- **Who is "a person"?** An account, named by an email address. The spec calls for no mail, so
  addresses aren't confirmed and a forgotten password can't be reset. Someone with two addresses
  counts twice, and a refused sign-up shows that an address has an account.
- **Anonymous to whom?** To everyone, including analysts and supervisors.
- **Does a consultation close?** The spec gives no deadline, so none does.

## Rules that must always hold
1. I count once in a topic, however many times I submit and however many of my paragraphs it has.
2. My current response can be rebuilt word for word, however the groups are joined or divided.
3. If I ask for anonymity, nobody is shown my name as a supporter. If I ask for confidentiality,
   the public isn't shown my words either.
4. When I withdraw, my identity and the text that only I sent are gone.
5. Nobody else's withdrawal or replacement changes my response, or the tags on my paragraphs.
6. A paragraph that's tagged once is tagged for everyone who sent it, or sends it later.
7. Only I can replace or withdraw my response, only staff can tag, and only a supervisor can regroup.
