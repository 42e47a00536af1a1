abandonment abbreviation abbreviations absorption abstraction abstractions acceleration
accommodation accommodations accompaniment accompaniments accomplishment accomplishments accusation
accusations achievement achievements acknowledgment acknowledgments acquisition acquisitions
adaptation adaptations addiction addictions adjustment adjustments administration administrations
admiration adoption adoptions adoration adornment adornments advancement advancements advertisement
advertisements affection affections affirmation affirmations agitation ailment ailments alertness
alignment alignments allegation allegations allocation allocations allotment allotments aloofness
alteration alterations amazement ambition ambitions amendment amendments ammunition amusement
amusements animation animations announcement announcements anticipation appearances application
applications appointment appointments appreciation approximation approximations armament armaments
armful armfuls arrangement arrangements artful aspiration aspirations assertion assertions
assessment assessments assignment assignments association associations assortment assortments
assumption assumptions astonishment atonement attachment attachments attainment attainments
attraction attractions attractiveness audition auditions automation aviation awareness awkwardness
badness bagful bagfuls baldness banishment bashful battlement battlements bewilderment bitterness
blackness blandness bleakness blindness blissful blueness bluntness boastful boldness bountiful
bowlful bowlfuls brightness briskness brittleness bucketful bucketfuls calculation calculations
calmness cancellation cancellations carefulness carelessness carnation carnations celebration
celebrations certification certifications cheapness cheerfulness circulation civilization
civilizations classification classifications cleanliness cleanness clearness cleverness closeness
cloudiness clumsiness coalition coalitions coarseness coldness collaboration collaborations
collection collections colorful combination combinations commandment commandments commencement
commencements commitment commitments commotion communication communications compartment compartments
compensation competition competitions compilation compilations complement complements completeness
completion complication complications compliment compliments composition compositions computation
computations concealment concentration concentrations conception conceptions concoction concoctions
condensation condiment condiments confection confections configuration configurations confinement
confirmation confirmations confrontation confrontations congestion congratulation congratulations
congregation congregations conjunction conjunctions connections consciousness conservation
consideration considerations consolation consolations constellation constellations constitution
constitutions construction constructions consultation consultations consumption containment
contention contentment continuation contraction contractions contradiction contradictions
contraption contraptions contribution contributions convention conventions conviction convictions
coolness cooperation coordination coronation coronations corporation corporations correction
corrections correctness corruption coziness craziness crispness cultivation cupful cupfuls cuteness
dampness deafness deceitful deception declaration declarations decoration decorations dedication
dedications deduction deductions definition definitions deflation deletion delightful demolition
demonstration demonstrations department departments depiction depictions deployment deployments
description descriptions desperation destination destinations destruction detachment detection
detention determination detriment development developments devotion devotions dictation diction
digestion dilution dimness directness disagreement disagreements disappointment disappointments
discretion discrimination disdainful disgraceful disposition dispositions disrespectful disruption
disruptions distasteful distinction distinctions distortion distortions distraction distractions
distribution distributions distrustful dizziness doleful donation donations doubtful dreadful
drowsiness dryness dullness dutiful eagerness earful earfuls earnestness effectiveness elation
elevation elevations elimination embankment embankments embarrassment embarrassments embodiment
embodiments employment emptiness enactment enactments enchantment enchantments encouragement
encouragements endearment endearments endorsement endorsements endowment endowments enforcement
engagement engagements enhancement enhancements enjoyment enlargement enlargements enlightenment
enrichment enrollment enrollments entertainment entertainments enticement enticements equipment
eruption eruptions establishment establishments estimation estimations evaluation evaluations
evaporation evenness eventful eviction evictions evolution exactness exaggeration exaggerations
examination examinations excitement exclamation exclamations execution executions exertion
exhaustion exhibition exhibitions expectation expectations expedition expeditions expiration
explanation explanations exploration explorations extinction extraction eyeful eyefuls faintness
fairness faithfulness fanciful fascination fateful federation federations fierceness filament
filaments fineness firmness fistful fistfuls fitful fitness flatness flavorful fondness foolishness
forceful forgetful forgetfulness forgiveness forkful forkfuls formation formations foundation
foundations frankness freshness fretful friction friendliness frightful fruitful frustration
frustrations fulfillment fullness gainful generation generations gentleness gladness gleeful
governments graceful graduation graduations greatness greediness greenness happiness harassment
hardness harmful harshness hateful healthful heaviness heedful helpfulness helplessness hesitation
hesitations highness hoarseness holiness homelessness hopelessness houseful housefuls hurtful
identification idleness ignition illustration illustrations imagination imaginations imitation
imitations immigration impairment impairments impediment impediments implementation implementations
implication implications imprisonment improvement improvements inclination inclinations indentation
indentations indication indications inducement inducements infection infections inflation inhibition
inhibitions initiation initiations injection injections innovation innovations inscription
inscriptions insertion insightful inspection inspections inspiration inspirations installation
installations installment installments institution institutions instruction instructions insulation
intention intentions interaction interactions interpretation interpretations interruption
interruptions intersection intersections intervention interventions introduction introductions
intuition intuitions invention inventions investigation investigations investment investments
invitation invitations involvement irrigation irritation irritations isolation iteration iterations
justification justifications keenness kindnesses lateness laziness legislation liberation ligament
ligaments lightness likeness likenesses limitation limitations liveliness loneliness looseness
loudness loveliness madness management masterful meaningful meanness measurement measurements
medication medications meditation meditations meekness merciful merriment migration migrations
mildness mindful mindfulness moderation modification modifications monument monuments motivation
motivations mournful mouthful mouthfuls movements multiplication mutation mutations narration
narrowness nastiness navigation nearness neatness needful negation neglectful negotiation
negotiations nervousness newness niceness nomination nominations nothingness notification
notifications nourishment numbness nutrition objection objections obligation obligations observation
observations obstruction obstructions occupation occupations oddness ointment ointments oneness
openness opposition organization organizations orientation orientations ovation ovations oxidation
paleness parchment parliament parliaments participation partition partitions perception perceptions
perfection pitiful placement placements plainness plantation plantations plateful platefuls playful
playfulness plentiful pocketful pocketfuls politeness pollution population populations postponement
postponements precaution precautions predicament predicaments prediction predictions preparation
preparations preposition prepositions prescription prescriptions presentation presentations
preservation prevention production productions prohibition projection projections promotion
promotions pronunciation pronunciations proportion proportions proposition propositions protection
protections publication publications punishment punishments purposeful puzzlement qualification
qualifications quickness quietness quotation quotations radiation readiness realization realizations
reception receptions recitation recitations recklessness recognition recollection recollections
recommendation recommendations recreation redemption redness reduction reductions refinement
refinements reflection reflections refreshment refreshments regiment regiments registration
registrations regretful regulation regulations reinforcement reinforcements rejection rejections
relaxation remorseful remoteness renovation renovations repayment repayments repetition repetitions
replacement replacements representation representations reproduction reproductions reputation
reputations requirement requirements resentful resentment resentments reservation reservations
resignation resignations resolution resolutions resourceful respectful respiration restful
restlessness restoration restorations restriction restrictions retirement retirements revelation
revelations revolution revolutions richness rightful rightness ripeness roomful roomfuls rotation
rotations roughness roundness rudeness rueful sacrament sacraments saltiness salvation sameness
sanction sanctions sanitation satisfaction scornful sediment sediments selection selections
selfishness sensation sensations sentiment sentiments separation separations seriousness settlement
settlements shameful sharpness shipment shipments shortness shyness sickness sicknesses silliness
simulation simulations sinful skillful sleepiness slowness smallness smoothness smugness softness
soreness sorrowful soulful soundness sourness specification specifications spiteful spoonful
spoonfuls starvation steadiness steepness stickiness stiffness stillness strangeness stressful
strictness stubbornness subscription subscriptions substitution substitutions subtraction
subtractions successful suction suddenness suggestion suggestions superstition superstitions
supplement supplements suspenseful sweetness swiftness tactful tardiness tasteful taxation tearful
teaspoonful teaspoonfuls temperament temperaments temptation temptations tenderness tenement
tenements termination testament testaments thankful thankfulness thickness thicknesses thinness
thoroughness thoughtful thoughtfulness tidiness tightness tiredness togetherness toughness
tournament tournaments traction transaction transactions transformation transformations transition
transitions translation translations transportation treatments trustful truthful truthfulness
tuition tuneful ugliness uneasiness unemployment uneventful unfairness unfaithful ungrateful
unhappiness unhelpful uniqueness unkindness unlawful unsuccessful usefulness vaccination
vaccinations vagueness variation variations vastness vegetation vengeful ventilation verification
vibration vibrations violation violations vocation vocations wakeful wariness wasteful watchful
weariness weirdness wellness wetness whiteness wholeness wickedness wilderness wildness willful
willingness wishful wonderment worthiness wrathful wrongful youthful zestful
