// Works out what each beneficiary of an estate receives.
